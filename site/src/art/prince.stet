// The prince, as jointed pieces of leather. The puppet and its shadow are this same drawing.
// He's drawn 400 high and facing right, with his feet at the origin.
import math { tau }
import ../rules/gait { Gait, easing_ticks, ticks_a_stride }
import ./lace { Spot, curve, dot, leaf, rosette, toward }

pub const drawn_height = 400.0
const leg_length = 170.0
const upper_arm_length = 62.0
const forearm_length = 70.0
const front_shoulder: Spot = (30.0, -270.0)
const back_shoulder: Spot = (-30.0, -270.0)

const crown =
  "M19-338L27-360L15-354C15-368 8-374 3-379L6-386C-3-387-7-393-9-402C-13-393-19-389-26-385"
    + "L-22-378C-29-370-31-361-29-351L-43-359L-31-328Z"
    + rosette((-7.0, -361.0), 14.0)
    + curve((-25.0, -336.0), (-5.0, -343.0), (14.0, -344.0)).dots(6, 2.2)
    + leaf((-9.0, -379.0), -1.6, 14.0)

const head = "M-9-280C-8-292-14-300-20-310L-27-332L18-341C21-331 29-322 41-313C37-310 32-310 28-310"
  + "L31-305L25-303C28-297 22-294 11-296L9-280Z"
  + leaf((7.0, -327.0), 0.35, 19.0, plumpness: 0.26)
  + rosette((-8.0, -315.0), 8.0, petals: 5)

const hair = "M-24-334C-52-338-68-318-62-300C-57-286-38-285-35-298C-42-293-51-299-48-309"
  + "C-44-320-26-314-11-296Z"
  + curve((-33.0, -326.0), (-62.0, -326.0), (-54.0, -299.0)).dots(6, 1.9)

const torso = "M-9-286C-14-280-30-282-38-275C-41-266-32-260-26-254C-17-240-13-226-14-206H15"
  + "C14-226 24-240 28-254C34-260 41-266 38-275C30-282 14-280 9-286Z"
  + curve((-20.0, -273.0), (0.0, -252.0), (20.0, -273.0)).dots(7, 2.1)
  + curve((-13.0, -259.0), (0.0, -253.0), (14.0, -259.0)).leaves(3, 17.0, 1.45, 1.7)
  + rosette((1.0, -227.0), 9.0, petals: 4)

const skirt =
  "M-17-212H18C30-196 46-160 60-128Q52-118 43-123Q35-111 25-118Q15-107 5-115Q-5-105-15-114"
    + "Q-26-105-35-116Q-47-109-54-121C-66-119-80-128-86-146C-56-138-44-176-17-212Z"
    + curve((-14.0, -204.0), (0.0, -201.0), (15.0, -204.0)).dots(5, 2.1)
    + curve((-17.0, -194.0), (0.0, -191.0), (16.0, -194.0)).leaves(4, 25.0, 1.95, 1.25)
    + curve((-36.0, -152.0), (-3.0, -143.0), (29.0, -153.0)).rosettes(4, 11.0)
    + curve((-66.0, -132.0), (-5.0, -116.0), (48.0, -131.0)).dots(14, 2.4)

const sash = "M-14-212C-40-222-52-204-70-206C-84-208-90-220-88-232C-102-218-100-194-78-187"
  + "C-54-181-42-200-20-198Z"
  + curve((-42.0, -204.0), (-84.0, -184.0), (-91.0, -212.0)).dots(7, 2.1)

// Each limb hangs from its joint at the origin.
const thigh = "M-19 46H19C20 62 16 76 11 88Q0 96-11 88C-16 76-20 62-19 46Z"
  + rosette((0.0, 68.0), 10.0)
  + curve((-7.0, 82.0), (0.0, 85.0), (7.0, 82.0)).dots(3, 1.8)

const shin = "M-9-4H9C9 20 6 44 6 62L10 65L7 70C14 76 24 78 31 76Q37 73 36 66C44 76 38 85 28 85H-10"
  + "L-7 70L-10 65L-6 62C-9 42-15 20-9-4Z"
  + leaf((-1.0, 12.0), 1.55, 30.0, plumpness: 0.2)
  + dot((0.0, 65.0), 2.2)

const upper_arm =
  "M-7-2Q0-10 7-2L7 16L13 21L7 28L5 64Q0 69-5 64L-7 28L-13 21L-7 16Z" + dot((0.0, 21.5), 3.0)

const forearm =
  "M-5-2Q0-7 5-2L4 44L8 47L4 52L12 62L9 64L4 60C6 70 4 78-3 86C-3 76-7 66-4 52L-8 47L-4 44Z"
    + dot((0.0, 47.0), 1.8)

// A limb's two angles, in degrees forward from hanging straight down.
data Limb { upper: F64, lower: F64 }

pub data Pose { front_leg: Limb, back_leg: Limb, front_arm: Limb, back_arm: Limb, crouch: F64 }

pub fn Pose.new(gait: Gait, is_carrying: Bool) -> Pose {
  stretch = F64(gait.stretch) / F64(easing_ticks)
  swing = F64(gait.swing) / F64(easing_ticks) * (1.0 - stretch)
  phase = tau * F64(gait.beat) / F64(ticks_a_stride)
  sway = phase.sin() * swing
  spread = 8.0 * (1.0 - swing - stretch) + 27.0 * sway + 35.0 * stretch
  lift = 42.0 * phase.cos() * swing
  free_arm = Limb { upper: 9.0 - 12.0 * sway + 8.0 * stretch, lower: 38.0 - 14.0 * sway }
  Pose {
    front_leg: Limb { upper: spread + max(lift, 0.0) * 0.4, lower: spread - max(lift, 0.0) },
    back_leg: Limb { upper: -spread - min(lift, 0.0) * 0.4, lower: -spread + min(lift, 0.0) },
    front_arm: if is_carrying { Limb { upper: 10.0, lower: 132.0 } } else { free_arm },
    back_arm: Limb {
      upper: -28.0 + 14.0 * sway - 8.0 * stretch,
      lower: 6.0 + 22.0 * sway - 20.0 * stretch,
    },
    crouch: leg_length * (1.0 - spread.to_radians().cos()),
  }
}

// Where his front hand is when he stands at `feet`. `facing` is 1 for right, and -1 for left.
pub fn Pose.hand_at(self, feet: Spot, scale: F64, facing: F64) -> Spot {
  elbow = toward(front_shoulder, (90.0 - @front_arm.upper).to_radians(), upper_arm_length)
  hand = toward(elbow, (90.0 - @front_arm.lower).to_radians(), forearm_length)
  (feet.0 + hand.0 * scale * facing, feet.1 + (hand.1 + @crouch) * scale)
}

pub view Prince(pose: Pose) {
  <g fill-rule="evenodd" transform="translate(0 {pose.crouch.to_fixed(1)})">
    <Leg limb={pose.back_leg}/>
    <Leg limb={pose.front_leg}/>
    <path class="dye-green" d={sash}/>
    <path class="dye-red" d={skirt}/>
    <path class="dye-green" d={torso}/>
    <path class="dye-dark" d={hair}/>
    <path class="dye-skin" d={head}/>
    <path class="dye-gold" d={crown}/>
    <Arm shoulder={back_shoulder} limb={pose.back_arm}/>
    <Arm shoulder={front_shoulder} limb={pose.front_arm}/>
  </g>
}

fn joint(at: Spot, degrees: F64) -> Text {
  "translate({at.0} {at.1}) rotate({(-degrees).to_fixed(1)})"
}

view Leg(limb: Limb) {
  <g transform={joint((0.0, -leg_length), limb.upper)}>
    <path
      class="dye-skin"
      d={shin}
      transform={joint((0.0, leg_length / 2.0), limb.lower - limb.upper)}
    />
    <path class="dye-gold" d={thigh}/>
  </g>
}

view Arm(shoulder: Spot, limb: Limb) {
  <g class="dye-skin" transform={joint(shoulder, limb.upper)}>
    <path d={upper_arm}/>
    <path d={forearm} transform={joint((0.0, upper_arm_length), limb.lower - limb.upper)}/>
  </g>
}
