import codec
import ./samples { point }

// The expected value comes from another SHA-256, of the bytes that PROTOCOL.md describes.
test "a digest covers the points and then the triangles" {
  points = [point(1, -2, 3), point(0, 0, 0), point(max_coordinate, 0, -max_coordinate)]
  expect codec.hex(Mesh { points, triangles: [[2, 0, 1]] }.digest())
    == "ad1b7728c9aad585b99d1d934943733e5673f66443422ec77be345e7f665efe2"
}
