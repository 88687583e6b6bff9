# fieldmask
Selections of paths in nested data, with wildcards and exceptions, as a Stet package.
