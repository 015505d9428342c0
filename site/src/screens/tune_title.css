/* The lines are tall enough for the two accents on a Vietnamese capital. */
.fenced {
  display: inline-block;
  max-width: 100%;
  padding-inline: 0.1em;
  overflow: clip;
  line-height: 1.7;
  overflow-wrap: anywhere;
  white-space: pre-wrap;
}
