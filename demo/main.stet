// A program that uses the package. It lists the anagrams of a rack of letters, and then divides a
// test suite's configurations among three workers.

import combinatorics { Cursor, permutations, product }

const workers = 3

fn print_anagrams(rack: Str) {
  anagrams = permutations(rack.char_list(), (a, b) => a < b)
  Console.print("{rack} has {anagrams.total()} anagrams:")
  for letters in anagrams {
    Console.print("  {letters.map(letter => "{letter}").join("")}")
  }
}

// Each worker needs only its own number, since a share starts without stepping there.
fn run_share(configurations: Cursor<Str>, worker: Int) {
  for settings in configurations.share(worker, workers) {
    Console.print("worker {worker} tests {settings.join(" ")}")
  }
}

fn main() {
  print_anagrams("noon")

  options: List<List<Str>> = [["linux", "macos"], ["debug", "release"], ["ipv4", "ipv6"]]
  configurations = product(options, (a, b) => a < b)
  for worker in 0..workers { run_share(configurations, worker) }
}
