// The logs that scenes start from. Each one builds on `hull_yard`.
import server/scenarios { TestClient }
import ../people { invited }
import ./requests { adding_case, case_named, log_release, open_release }

// Ann is an architect and Dev is a developer. `hull` is the id of the first case, and `case_named`
// finds any other.
pub data Yard { ann: TestClient, dev: TestClient, hull: Text }

// Hull is the only case. Its answer is 8000 t.
pub fn hull_yard(tolerance: Str = "10") -> Yard {
  ((ann, _), (dev, _)) = (invited("ann", :architect), invited("dev", :developer))
  hull = ann.send(adding_case("Hull", "8000", tolerance))
  Yard { ann, dev, hull }
}

// Hull is 8000 ± 10 t, and Tank is 300 m³ ± 1%.
pub fn small_yard() -> Yard {
  yard = hull_yard()
  _ = yard.ann.send(adding_case("Tank", "300", "1%", unit: "m³"))
  yard
}

// The hull creeps from 8001 to 8011, past its limit of 8010. The tank jumps, and is put right.
// Release 1.4 is still open, so its results mustn't count.
pub fn drifting_yard() -> Yard {
  yard = small_yard()
  (dev, hull, tank) = (yard.dev, yard.hull, case_named(yard.dev, "Tank"))
  _ = log_release(dev, "1.0", [(hull, "8001"), (tank, "300")])
  _ = log_release(dev, "1.1", [(hull, "8005"), (tank, "330")])
  _ = log_release(dev, "1.2", [(hull, "8008"), (tank, "300")])
  _ = log_release(dev, "1.3", [(hull, "8011"), (tank, "299.4")])
  _ = open_release(dev, "1.4", [(hull, "8000")])
  yard
}
