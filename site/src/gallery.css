/* The plan is as large as it can be while it fits in the window with the toolbar and the hint. */
.gallery { max-width: max((100dvh - 8.5rem) * 1.5, 22rem); margin: 1rem auto 0 }

.gallery :global(.zoomable-frame) {
  border: 0;
  border-radius: 2px;
  box-shadow: 0 14px 28px -10px #000a, 0 2px 5px #0005;
}

.picture { position: relative; width: 100% }
.picture :global(.sheet) { display: block; width: 100% }
.glass { position: absolute; inset: 0; width: 100%; cursor: crosshair }
.hint { margin-top: 1rem }
