// The address names the autumn, so that a friend can be sent the same one.
import router
import ./rules/jay { Temper }
import ./rules/recording { Seed }

// What an address asks for, which may leave out the number, the kind or both.
pub data Address { seed: Seed?, temper: Temper? }

pub fn current() -> Address { Address { seed: named_seed(), temper: named_temper() } }

fn named_seed() -> Seed? {
  text = try router.query("autumn")
  Seed.of(try text.to_int())
}

fn named_temper() -> Temper? {
  jays = try router.query("jays")
  if jays == "wily" { :wily } else { :plain }
}

pub fn show(seed: Int, temper: Temper) {
  match temper {
    :plain => router.replace("?autumn={seed}")
    :wily => router.replace("?autumn={seed}&jays=wily")
  }
}
