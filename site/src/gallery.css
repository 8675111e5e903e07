/* The plan is as large as it can be while it fits in the window with all that's above and below it. */
.gallery { max-width: max((100dvh - 10.25rem) * 1.5, 22rem); margin: 1rem auto 0 }

.gallery :global(.zoomable-frame) {
  border: 0;
  border-radius: 2px;
  box-shadow: 0 14px 28px -10px #000a, 0 2px 5px #0005;
}

.gallery :global(.zoomable-fit) { width: 100% }

/* The buttons stand beside the finder, so that nothing covers the picture. */
.gallery :global(.zoomable-buttons) { inset: calc(100% + 0.75rem) 0 auto auto }

.picture { position: relative; width: 100% }
.picture :global(.sheet) { display: block; width: 100% }
.glass { position: absolute; inset: 0; width: 100%; cursor: crosshair }
.finder { max-width: 22rem; margin: 0.75rem 8.5rem 0 0 }
.finder :global(input) { width: 100% }
.hint { text-align: start }

/* The hint keeps room for its longest words, so that the sliders under it don't jump. */
@media (width < 52rem) {
  .gallery { margin-top: 0.5rem }
  .hint { min-height: 2lh; font-size: 0.75rem }
}

@media print {
  /* On long paper, such as Legal, a plan of the full width would run on to a second page. */
  .gallery { max-width: 149vh; margin: 0 auto }
  .gallery :global(.zoomable-frame) { box-shadow: none }

  /* The whole plan is printed, however far in the screen is zoomed. */
  .gallery :global(.zoomable-picture) { scale: 1 !important; translate: none !important; transition: none }
  .glass, .finder, .hint, .gallery :global(.zoomable-buttons) { display: none }
}
