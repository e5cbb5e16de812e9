test "the camera stays over the middle of the lane until a name needs the room" {
  for (drift, across) in [(0.0, 0.0), (-0.5, 0.0), (1.4, 0.0), (-1.5, -0.94), (1.5, 0.03)] {
    expect follow(758.0, 320.0, Pose { ..pose.at_rest, drift }).across.is_near(across, 0.01)
  }
}
