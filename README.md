# salvage

Keeps the usable parts of an invalid JSON document, by letting each failure rise to the nearest
place that can be dropped or defaulted.
