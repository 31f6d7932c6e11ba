# geomask
A Stet package that blurs sensitive places on a map, as SPEC.md describes.
