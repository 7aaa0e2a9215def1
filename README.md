# gimbal

A Stet package that turns a camera's orientation track into motor angles for a three-axis gimbal, and schedules flips so that none happens while the camera is recording.
