.panel { display: inline-flex; align-items: center; gap: 0.45rem }

@media screen and (width >= 48rem) {
  .connections { max-height: calc(100dvh - 16rem) }
}
