{"width": 96, "lines": 2, "frames_per_letter": 2, "widths": {"il. ": 4}, "default_width": 8}
