.shell > header { padding-inline: 1.5rem }
.tools { --gap: 0.25rem; flex-wrap: nowrap }
