// The sculptures on show. They're made when the server starts, and never change.
import cores
import /share/wire { Summary }
import ./studio { Detail, Model }

pub type Exhibit { pub readonly summary: Summary }

pub fn build(detail: Detail) -> List<Exhibit> {
  cores.map(Model.all, model => Exhibit(model, detail))
}

fn Exhibit.new(model: Model, detail: Detail) -> Exhibit {
  scan = model.scan(detail)
  summary = Summary {
    name: model.name,
    point_count: u32(scan.points.size),
    triangle_count: u32(scan.triangles.size),
  }

  Exhibit { summary }
}
