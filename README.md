# sheets

Renders map sheets several at a time, stitches their edges and writes exports. See SPEC.md.
