.forget { margin-inline-start: auto; font-size: 0.75rem }
