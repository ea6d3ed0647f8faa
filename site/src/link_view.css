/* It has a row of its own, so that Hint and Start over don't move when it comes and goes. */
.copy { align-self: center; margin-top: -0.4rem; }
