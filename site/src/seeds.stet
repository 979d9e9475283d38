// Where each tank and each brood gets its luck. It's a port so that a page test can fix the seed.
pub port Seeds {
  fresh() -> Int
}

pub data RandomSeeds {}

pub RandomSeeds is Seeds {
  fn fresh(self) -> Int { Random.below(1 << 30) }
}
