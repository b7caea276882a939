// The song that's open, and the verse of it that's shown.
import ../music/arrangement { arrange }
import ../music/key { Key }
import ../music/songbook { first_song }

pub var song = first_song
pub live tune = @song.tune
pub live original = @tune.original()
pub live rings = @song.rings()
pub live arrangement = arrange(@song)

var verse_id: u8 = 0

// The shown verse's position, and its scale. If that verse has gone, the first is shown.
pub live verse = @song.position_of(@verse_id) else 0
pub live key = Key { home: @original.home, ring: @rings[@verse] }
