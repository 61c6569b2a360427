// Keys that build a roadside, named for what they build. Each begins with a scene.
import ./keys { move, respace, up }

// Scene 1, sliced with two of the gull's frames. The slats at 8 m are picked.
pub const two_frames_sliced = "1dx\r"

// Scene 5, with its picture moved farther off, tuned in again and picked.
pub const gull_at_18_m: Text = "5{up}{move(12, 18)}{respace(12, 18)}"
pub const gull_at_24_m: Text = "5{up}{move(12, 24)}{respace(12, 24)}"

// Scene 5, with a plain fence at 3 m in front of it. The slats are picked.
pub const slats_behind_a_fence: Text = "5{up}ncccccc{up}"

// Plain fences, with the far one picked.
pub const fences_at_3_and_6: Text = "1{move(8, 3)}{up}{move(16, 6)}"
pub const fences_at_3_8_and_10: Text = "2ncccc{up}{up}"
pub const fences_at_6_8_and_10: Text = "2{up}ncc{up}{up}"
