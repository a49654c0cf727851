// The sculptures on show. They're made when the server starts, and never change.
import cores
import /share/mesh { Point }
import /share/patch { Patch }
import /share/wire { Summary, edition_of, is_edition_of }
import ./locator { Locator, Site }
import ./measure { SizeSquared }
import ./sculpture { Sculpture }
import ./simplify { simplify }
import ./studio { Detail, Model }

// The number of points in a rough shape.
const rough_size = 300

pub type Exhibit {
  pub readonly summary: Summary,
  pub readonly sculpture: Sculpture,
  pub readonly by_distance: Locator,
  pub readonly by_fineness: Locator,
}
  // The summary describes this sculpture.
  claim @summary.point_count == @sculpture.original.points.size
  claim @summary.triangle_count == @sculpture.original.triangles.size
  claim @summary.patch_count == @sculpture.patches.size
  claim @summary.digest == @sculpture.original.digest()
  claim is_edition_of(@summary.edition, @sculpture.patches)
  // The locator has each refinement where its point is, and nothing else.
  claim every number in 1..@sculpture.patches.size {
    any site in @by_distance.sites { site.patch == number }
  }
  claim every site in @by_distance.sites {
    1 <= site.patch < @sculpture.patches.size
      and @sculpture.patches[site.patch].vertices is [vertex]
      and vertex.point == site.point
  }

pub fn build(detail: Detail) -> List<Exhibit> {
  cores.map(Model.all, model => Exhibit(model, detail))
}

pub fn Exhibit.new(model: Model, detail: Detail) -> Exhibit {
  scan = model.scan(detail)
  patches = simplify(scan, rough_size)
  summary = Summary {
    name: model.name,
    point_count: u32(scan.points.size),
    triangle_count: u32(scan.triangles.size),
    patch_count: u32(patches.size),
    digest: scan.digest(),
    edition: edition_of(patches),
  }

  sculpture = Sculpture.of(scan, patches) else panic("the patches don't rebuild the scan")
  sites = sculpture.patches[1..].map(patch => site_of(patch, sculpture.original.points))
  Exhibit {
    summary,
    sculpture,
    by_distance: Locator(:distance, sites),
    by_fineness: Locator(:fineness, sites),
  }
}

fn site_of(refinement: Patch, points: [Point]) -> Site {
  [vertex] = refinement.vertices else panic("a refinement adds one point")
  var furthest = 0
  for face in refinement.faces {
    for corner in face.corners {
      furthest = max(furthest, vertex.point.distance_squared(points[corner]))
    }
  }

  size_squared =
    SizeSquared.of(furthest) else panic("a refinement's corners aren't all in one place")
  Site { patch: refinement.number, point: vertex.point, size_squared }
}
