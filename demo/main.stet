// A program that uses the package. It lists the anagrams of a rack of letters, and then divides a
// test suite's configurations among three workers.

import combinatorics { Cursor, permutations, product }

const workers = 3

fn print_anagrams(rack: Str) {
  anagrams = permutations(rack.char_list(), (a, b) => a < b)
  Console.print("{rack} has {anagrams.total()} anagrams:")
  for letters in anagrams {
    Console.print("  {letters.map(letter => "{letter}").join("")}")
  }
}

// Each worker needs only its own number, since it can jump straight to its share.
fn run_share(take configurations: Cursor<Str>, worker: Int) {
  total = configurations.total()
  start = worker * (total / workers) + min(worker, total % workers)
  size = total / workers + Int(worker < total % workers)

  configurations.jump_to(start)
  for _ in 0..size {
    settings = configurations.next() else panic("a share ends within the total")
    Console.print("worker {worker} tests {settings.join(" ")}")
  }
}

fn main() {
  print_anagrams("noon")

  options: List<List<Str>> = [["linux", "macos"], ["debug", "release"], ["ipv4", "ipv6"]]
  configurations = product(options, (a, b) => a < b)
  for worker in 0..workers { run_share(copy configurations, worker) }
}
