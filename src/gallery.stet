// The sculptures on show. They're made when the server starts, and never change.
import cores
import /share/wire { Summary, edition_of }
import ./locator { Locator, Site }
import ./sculpture { Sculpture }
import ./simplify { simplify }
import ./studio { Detail, Model }

// The number of points in a rough shape.
const rough_size = 300

pub type Exhibit {
  pub readonly summary: Summary,
  pub readonly sculpture: Sculpture,
  pub readonly locator: Locator,
}

pub fn build(detail: Detail) -> List<Exhibit> {
  cores.map(Model.all, model => Exhibit(model, detail))
}

pub fn Exhibit.new(model: Model, detail: Detail) -> Exhibit {
  scan = model.scan(detail)
  patches = simplify(scan, rough_size)
  summary = Summary {
    name: model.name,
    point_count: u32(scan.points.size),
    triangle_count: u32(scan.triangles.size),
    patch_count: u32(patches.size),
    digest: scan.digest(),
    edition: edition_of(patches),
  }

  sculpture = Sculpture.of(scan, patches) else panic("the patches don't rebuild the scan")
  sites = sculpture.patches[1..].map(patch => Site {
    patch: patch.number,
    point: patch.vertices[0].point,
  })

  Exhibit { summary, sculpture, locator: Locator(sites) }
}
