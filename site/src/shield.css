/* It reaches a little past the button, since a hand moves between two presses. */
.shield {
  position: fixed;
  z-index: 1;
  box-sizing: content-box;
  margin: -12px;
  padding: 12px;
  touch-action: none;
}
