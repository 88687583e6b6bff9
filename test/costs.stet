// Gives the package the costliest masks that we know of, and fails if one takes too much time or
// memory. Each needs a small part of the time that it's allowed, so a slow machine passes too.
import fieldmask { Mask }
import tasks { Limits }

data Wrong { job: Text }

fn check<E: Copy>(job: Str, is_right: concurrent fn() -> Bool fails E) {
  Console.print(job)
  if not tasks.isolated(limits: Limits { cpu: :total(5s), memory: 64 << 20 }, is_right) {
    fail Wrong { job }
  }
}

fn joined(count: Size, item: fn(Int) -> Text) -> Text { List.filled_by(count, item).join(",") }

fn main() {
  arrays = "[" + joined(100_000, _ => "[1]") + "]"
  check("trimming many arrays, with a long key that's almost a number", () => {
    Mask.parse("*." + "1".repeat(2_000_000) + "x").trim_json(arrays) is none
  })

  check("trimming many arrays, with many keys that are almost numbers", () => {
    Mask.parse(joined(2000, n => "*.{n.zero_pad(100)}x")).trim_json(arrays) is none
  })
}
