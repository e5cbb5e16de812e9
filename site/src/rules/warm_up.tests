import ./fixtures { lineup_of, twins }

// A rower settles where the pull of the watched oar balances that of the boat, which comes to
// (watched + delays) × hold / (hold + 12). Here that's 56 × 100 / 112 = 50 for the first link.
test "delays add up along a chain" {
  lineup = lineup_of(:standard, [0, 1, 2, 3, 4, 5, 6, 7], [0, 0, 1, 2, 3, 4, 5])
  settled = settle(rower.seat_crew(twins(reaction: 56), lineup))
  for (seat, exact) in [(0, 0.0), (1, 63.7), (2, 50.0), (4, 94.6), (6, 134.5)] {
    // Each link may round by a millisecond.
    expect F64(settled.lateness(seat)).is_near(exact, 3.0)
  }
}
