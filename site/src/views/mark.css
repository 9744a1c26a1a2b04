.mark {
  display: inline-flex;
  align-items: center;
  gap: 0.1em;
  height: 1em;
  padding-inline: 0.25em;
  border-radius: 0.5em;
  background: #7a35c2;
  box-shadow: 0 0 0 1px var(--cream);
  color: #fff;
}

.second { background: #0b7a53 }
.third { background: #b81f74 }

/* A border is still drawn where the device forces its own colors. */
i { box-sizing: border-box; width: 0.4em; height: 0.4em; border: 0.2em solid; border-radius: 50%; background: currentColor }

@media (forced-colors: active) {
  .mark { outline: 1px solid }
}
