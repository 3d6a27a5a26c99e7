// The made-up suite of a web shop, which a first visit shows.
import ./pasted
import ./suite { Setup, Suite }

const timings: [u8] = embed "example.csv"

pub fn web_shop() -> Suite {
  Suite {
    runs: pasted.read(timings.utf8_lossy()).runs,
    added: Map.of_pairs([("e2e/gift-cards.spec.ts", none), ("api/returns.test.ts", none)]),
    setups: [
      Setup { name: "Database", cost: 45_000, patterns: ["api/*", "db/*"] },
      Setup { name: "Browser", cost: 30_000, patterns: ["e2e/*"] },
      Setup { name: "Search index", cost: 60_000, patterns: ["search/*"] },
    ],
    chains: [
      ["db/migrate-up.test.ts", "db/backfill.test.ts", "db/migrate-down.test.ts"],
      ["e2e/cart.spec.ts", "e2e/checkout.spec.ts", "e2e/refund.spec.ts"],
    ],
    runner_count: 6,
    is_example: true,
  }
}

// What's left of `suite` when the developer's first runs replace the example.
pub fn without_example(take suite: Suite) -> Suite {
  shop = web_shop()
  var own = Suite { ..suite, runs: [], is_example: false }
  own.setups.retain(setup => not shop.setups.has(setup))
  for test in shop.test_names() { own.remove_test(test) }
  if own.runner_count == shop.runner_count { own.runner_count = Suite {}.runner_count }
  own
}

expect web_shop().runs.size == 8 and web_shop().test_names().size == 36
