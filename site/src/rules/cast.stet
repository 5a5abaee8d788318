// The toys that you can play against.
import ./tactics { Temperament }

pub table Toy | title: Str    | reputation: Str {
  rabbit      | "Marzipan"    | "Scares easily, can hardly lie, and is the last to call."
  fox         | "Baron Fox"   | "Gasps for sport, and is quick to call. Fear his silence."
  robot       | "Captain Tin" | "Cranks first, thinks later, and calls at long odds."
  owl         | "Dr. Hoot"    | "Counts the odds, bluffs just enough, and calls with care."
}

pub table Toy.temperament(self) -> Temperament {
  :rabbit => Temperament { daring: 0.6, candor: 0.95, bluffing: 0.03, haste: 0.1, calls_from: 0.25 }
  :fox    => Temperament { daring: 0.75, candor: 0.3, bluffing: 0.55, haste: 0.25, calls_from: 0.20 }
  :robot  => Temperament { daring: 1.0, candor: 0.6, bluffing: 0.08, haste: 0.15, calls_from: 0.18 }
  :owl    => Temperament { daring: 0.85, candor: 0.75, bluffing: 0.2, haste: 0.15, calls_from: 0.22 }
}

pub fn Toy.next_except(self, taken: Toy) -> Toy {
  claim result != self and result != taken

  next = Toy.all[(Int(self) + 1) % Toy.all.size]
  if next != taken { next } else { Toy.all[(Int(self) + 2) % Toy.all.size] }
}
