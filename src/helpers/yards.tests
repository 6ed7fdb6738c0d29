// The logs that scenes start from. Each one builds on `hull_yard`.
import server/scenarios { TestClient }
import ../account { signed_in }
import ../cases
import ../people { invited }
import ./requests {
  adding_case, case_named, loading_as_shown, log_release, open_release, release_named,
  set_output_name,
}

// Ann is an architect and Dev is a developer. `hull` is the id of the first case, and `case_named`
// finds any other.
pub data Yard { ann: TestClient, dev: TestClient, hull: Text }

// Hull is the only case. Its answer is 8000 t.
pub fn hull_yard(tolerance: Str = "10") -> Yard {
  ((ann, _), (dev, _)) = (invited("ann", :architect), invited("dev", :developer))
  hull = ann.send(adding_case("Hull", "8000", tolerance))
  Yard { ann, dev, hull }
}

// Hull is 8000 ± 10 t, and Tank is 300 m³ ± 1%.
pub fn small_yard() -> Yard {
  yard = hull_yard()
  _ = yard.ann.send(adding_case("Tank", "300", "1%", unit: "m³"))
  yard
}

// Hull is 8000 ± 10 t, and Tank is 300 t ± 1%. 1.0 was judged with 8001 and 300, and 1.1 is open
// with no results.
pub fn yard_in_second_release() -> Yard {
  yard = hull_yard()
  tank = yard.ann.send(adding_case("Tank", "300", "1%"))
  _ = log_release(yard.dev, "1.0", [(yard.hull, "8001"), (tank, "300")])
  _ = open_release(yard.dev, "1.1", [])
  yard
}

// The hull creeps from 8001 to 8011, past its limit of 8010. The tank jumps, and is put right.
// Release 1.4 is still open, so its results mustn't count.
pub fn drifting_yard() -> Yard {
  yard = small_yard()
  (dev, hull, tank) = (yard.dev, yard.hull, case_named(yard.dev, "Tank"))
  _ = log_release(dev, "1.0", [(hull, "8001"), (tank, "300")])
  _ = log_release(dev, "1.1", [(hull, "8005"), (tank, "330")])
  _ = log_release(dev, "1.2", [(hull, "8008"), (tank, "300")])
  _ = log_release(dev, "1.3", [(hull, "8011"), (tank, "299.4")])
  _ = open_release(dev, "1.4", [(hull, "8000")])
  yard
}

// Hull is 8000 ± 10 t, and a run calls it DISP. "GM, full load" is 1.2 ± 0.01 m, Cb is 0.3 ± 0.1
// and Keel is retired. Release 1.1 is open. Eve is a second developer, who is `signed_in("eve")`.
pub fn yard_to_load() -> Yard {
  yard = hull_yard()
  Yard { ann, dev, hull } = yard
  _ = invited("eve", :developer)
  _ = ann.send(adding_case("GM, full load", "1.2", "0.01", unit: "m"))
  _ = ann.send(adding_case("Cb", "0.3", "0.1", unit: ""))
  ann.send(Server.cases.retire(ann.send(adding_case("Keel", "5", "1")), "Sold"))
  set_output_name(ann, hull, "DISP")
  _ = open_release(dev, "1.1", [])
  yard
}

pub const run_csv = "\u{feff}case,result,unit\r\n\r\n\"gm,  FULL load\", 1.207 ,m\r\ndisp,8.002D+03,t\r\nKeel,oops\r\n"

pub const eves_lines = "Cb\t0.30000000000000004\nGM, full load\t1.2070"

// `yard_to_load`, once Dev has loaded run.csv, and then Eve her lines.
pub fn loaded_yard() -> Yard {
  yard = yard_to_load()
  (dev, eve, id) = (yard.dev, signed_in("eve"), release_named(yard.dev, "1.1"))
  dev.send(loading_as_shown(dev, id, run_csv, file_name: "run.csv"))
  eve.send(loading_as_shown(eve, id, eves_lines))
  yard
}

// Four cases whose answers range from thousandths to hundreds of thousands. Release 1.1 is open.
pub fn yard_for_long_run() -> Yard {
  yard = hull_yard()
  Yard { ann, dev, .. } = yard
  _ = ann.send(adding_case("Trim", "-0.42", "0.02", unit: "m"))
  _ = ann.send(adding_case("Still-water bending moment", "412500", "0.5%", unit: "kN·m"))
  _ = ann.send(adding_case("Friction", "0.001532", "1%", unit: ""))
  _ = open_release(dev, "1.1", [])
  yard
}

// Their results, with every digit that a calculation in floats prints.
pub const long_run = """
  Hull,8002.123456789012
  Trim,-0.414778831299626
  Still-water bending moment,413239.96255466354
  Friction,0.0015392425227101
  """
