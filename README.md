# keyscan

A Stet package that scans and debounces the keys behind a serial I/O expander.
