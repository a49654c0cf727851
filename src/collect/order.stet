// What a run asks the server for, and what it gets.
import /share/mesh { Mesh, Point, has_sound_triangles }
import /share/wire { BatchLimit, Request, View }

pub data Order { name: Text, job: Job, batch_size: BatchLimit }

// `batch_count` stands for full batches, however small the link makes them.
pub type Job = shape(aim: Aim, batch_count: Size?) | quote(View)

// Which refinements are fetched, and in what order.
pub type Aim = nearest_first(focus: Point) | view(View)

pub type Outcome = shape(Mesh) | quote(count: u32)

pub spec fn Order.is_whole(self) -> Bool { @job is :shape(:nearest_first(_), none) }

// It's the kind that was ordered, and each triangle of a shape refers to three distinct points.
pub spec fn Outcome.is_sound_for(self, order: Order) -> Bool {
  match self {
    :shape(mesh) => order.job is :shape(_, _) and has_sound_triangles(mesh)
    :quote(_) => order.job is :quote(_)
  }
}

pub fn Aim.request(self, limit: BatchLimit) -> Request {
  match self {
    :nearest_first(focus) => :next(focus, limit)
    :view(view) => :sharpen(view, limit)
  }
}
