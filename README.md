# Water Writing on Stone

Drags a wet brush across paving, and pictures the strokes as they spread, pool and dry away.
