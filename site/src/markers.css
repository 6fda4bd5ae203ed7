.outline {
  position: relative;
  border-radius: 5px;
}

.outline-single { border: 1.5px solid var(--foreground) }

.outline-pair { border: 2px solid var(--pair) }

.outline-picked { box-shadow: 0 0 0 2px var(--background), 0 0 0 5px var(--foreground) }

.outline-hovered { box-shadow: 0 0 0 1px var(--background), 0 0 0 2.5px var(--foreground) }

.tag {
  position: absolute;
  z-index: 1;
  top: calc(50% - 0.6rem);
  left: -0.45rem;
  box-shadow: 0 0 0 1.5px var(--background);
}

/* The ring is a shadow, which the pointer would miss. */
.tag::before {
  content: "";
  position: absolute;
  inset: -1.5px;
  border-radius: inherit;
}

/* One time can have a number and two letters, so each has its own place. */
.lettered {
  inset-inline: auto 0.45rem;
  background: var(--pair);
}

:is([data-tag="C"], [data-tag="D"]) .tag { right: calc(50% - 0.6rem) }

@media (width < 36rem) {
  .tag { scale: 0.8 }
}
