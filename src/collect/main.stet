// The collector's command.
import cli
import io
import ./fetch
import ./files { Files }
import ./options { Options, Plan, is_order_for, is_scale_for }
import ./output { print_catalog, print_quote, save_mesh }

pub fn main() {
  // Only the help, a quote and the list of models are printed directly, since that ignores --out.
  claim never uses Console except [cli.read, print_quote, print_catalog, io.save_or_print]

  // Apart from the kept file, a shape is all that's ever saved.
  claim never uses files except [
    files.read,
    Files.check_out,
    save_mesh,
    fetch.download,
    fetch.download_and_keep,
  ]

  // So a run that's refused for a bad option has changed nothing.
  claim if fails cli.Error(_) {
    Files.check_out never called
      and save_mesh never called
      and fetch.download never called
      and fetch.download_and_keep never called
  }

  // What's fetched and kept follows from the other options, whatever the unit and decimals are.
  claim before fetch.download(_, order, _, _) {
    any cli.read<Options>(_, _, _, _, _) returned given { is_order_for(order, given) }
  }

  claim before fetch.download_and_keep(_, order, _) {
    any cli.read<Options>(_, _, _, _, _) returned given { is_order_for(order, given) }
  }

  // A shape is written with the unit and decimals that were asked for.
  claim before save_mesh(_, scale, _) {
    any cli.read<Options>(_, _, _, _, _) returned given { is_scale_for(scale, given) }
  }

  options = cli.read<Options>("collect")
  Plan { order, scale, files } =
    options.plan() else return print_catalog(fetch.list(options.server))
  if order.job is :shape(_, _) { files.check_out() }
  outcome = if files.keep is some(path) {
    fetch.download_and_keep(options.server, order, path)
  } else {
    fetch.download(options.server, order)
  }

  files.protect_kept_file()
  match outcome {
    :shape(mesh) => save_mesh(mesh, scale, files.out)
    :quote(count) => print_quote(count)
  }
}
