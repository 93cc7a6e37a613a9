// The most portions that the page lets a party add to a pot. It's here so that the server's proofs
// can cover each number that the page offers.
pub fn most_to_add(undecided: Int, pot_size: Int, taken: Int = 0) -> Int {
  min(undecided, pot_size - taken)
}
