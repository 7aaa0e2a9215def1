// Lemmas about patches.

part of patch

pub proof fn has_pose_at(part: Patch, place: Place) {
  require part.is_valid(), part.has_place(place)
  claim part.place_of(part.pose_at(place)) == place
  claim part.has(part.pose_at(place))
}
