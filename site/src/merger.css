/* It hangs from the top, so that its field stays put when a refusal appears. */
.merger { width: 28rem; max-height: calc(100dvh - 3rem); margin-top: 1.5rem }
