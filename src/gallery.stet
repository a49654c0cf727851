// The sculptures on show. They're made when the server starts, and never change.
import cores
import /share/mesh { Point }
import /share/patch { Face, Patch }
import /share/wire { Summary, edition_of, is_edition_of }
import ./locator { Locator, Site }
import ./measure { SizeSquared }
import ./sculpture { Sculpture }
import ./simplify { simplify }
import ./studio { Detail, Model }

// The number of points in a rough shape.
const rough_size = 300

pub type Exhibit {
  pub readonly summary: Summary,
  pub readonly sculpture: Sculpture,
  pub readonly by_distance: Locator,
  pub readonly by_fineness: Locator,
}
  // The summary describes this sculpture.
  claim @summary.point_count == @sculpture.original.points.size
  claim @summary.triangle_count == @sculpture.original.triangles.size
  claim @summary.patch_count == @sculpture.patches.size
  claim @summary.digest == @sculpture.original.digest()
  claim is_edition_of(@summary.edition, @sculpture.patches)
  // Each locator has every refinement, with its point and its size, and nothing else.
  claim @by_distance.measure is :distance and are_sites_of(@by_distance.sites, @sculpture)
  claim @by_fineness.measure is :fineness and are_sites_of(@by_fineness.sites, @sculpture)

pub spec fn are_sites_of(sites: [Site], sculpture: Sculpture) -> Bool {
  (every number in 1..sculpture.patches.size {
    any site in sites { site.patch == number }
  })
    and every site in sites {
      1 <= site.patch < sculpture.patches.size
        and is_site_of(site, sculpture.patches[site.patch], sculpture.original.points)
    }
}

// A refinement's size is the distance from its point to the furthest corner of its triangles.
pub spec fn is_site_of(site: Site, refinement: Patch, points: [Point]) -> Bool {
  refinement.vertices is [vertex]
    and vertex.point == site.point
    and reaches(refinement.faces, points, site.point, site.size_squared)
    and not reaches(refinement.faces, points, site.point, site.size_squared + 1)
}

// Some corner is at least this far from `center`.
pub spec fn reaches(faces: [Face], points: [Point], center: Point, distance_squared: Int) -> Bool {
  any face in faces {
    any id in face.corners {
      id < points.size and center.distance_squared(points[id]) >= distance_squared
    }
  }
}

pub fn build(detail: Detail) -> List<Exhibit> {
  cores.map(Model.all, model => Exhibit(model, detail))
}

pub fn Exhibit.new(model: Model, detail: Detail) -> Exhibit {
  scan = model.scan(detail)
  patches = simplify(scan, rough_size)
  summary = Summary {
    name: model.name,
    point_count: u32(scan.points.size),
    triangle_count: u32(scan.triangles.size),
    patch_count: u32(patches.size),
    digest: scan.digest(),
    edition: edition_of(patches),
  }

  sculpture = Sculpture.of(scan, patches) else panic("the patches don't rebuild the scan")
  sites = sculpture.patches[1..].map(patch => site_of(patch, sculpture.original.points))
  Exhibit {
    summary,
    sculpture,
    by_distance: Locator(:distance, sites),
    by_fineness: Locator(:fineness, sites),
  }
}

fn site_of(refinement: Patch, points: [Point]) -> Site {
  claim result.patch == refinement.number and is_site_of(result, refinement, points)

  [vertex] = refinement.vertices else panic("a refinement adds one point")
  var furthest = 0
  for face in refinement.faces {
    for corner in face.corners {
      furthest = max(furthest, vertex.point.distance_squared(points[corner]))
    }
  }

  size_squared =
    SizeSquared.of(furthest) else panic("a refinement's corners aren't all in one place")
  Site { patch: refinement.number, point: vertex.point, size_squared }
}
