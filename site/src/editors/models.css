/* Between a phone's cards and a wide window, the headings wrap so that the price stays in view. */
@media screen and (48rem < width < 68rem) {
  .prices :global(tr > :not(:first-child)) { padding-inline: 0.25rem }
  .prices :global(th.numeric :is(button, button *)) { height: auto; white-space: normal; text-align: end }
}
