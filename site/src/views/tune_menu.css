.tune { min-width: 0; max-width: 100%; padding-inline: 0.5rem; font: 500 1.3rem var(--font-heading) }
.tune span { overflow: hidden; text-overflow: ellipsis; white-space: nowrap }
