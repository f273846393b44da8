// Those who stand in the road. Each faces left, with the origin at the bottom left
// corner of the rectangle that it fills.
import ./lace { curve, dot, fractions, leaf, rosette, toward }

const elephant =
  "M58-196C72-222 106-220 120-200C160-222 232-216 254-172C264-152 262-120 256-96L259-12"
    + "Q266-8 265 0H220Q218-9 224-13L220-62Q214-66 210-68L206-12Q210-6 209 0H176Q174-8 180-12L178-72"
    + "Q160-68 142-72L141-12Q146-7 145 0H112Q110-8 116-12L113-70L106-12Q110-7 109 0H70Q68-9 75-13L82-100"
    + "Q70-104 62-114L52-112C46-96 46-70 40-52C34-32 8-30 2-48C-2-62 6-72 16-70L14-60C10-56 14-48 20-52"
    + "C28-60 20-110 24-146C26-172 38-190 58-196Z"
    + leaf((48.0, -163.0), 0.1, 19.0)
    + curve((82.0, -190.0), (136.0, -186.0), (100.0, -114.0)).dots(11, 2.4)
    + curve((78.0, -176.0), (82.0, -158.0), (78.0, -142.0)).leaves(4, 26.0, -0.3, 0.9)
    + curve((136.0, -192.0), (130.0, -100.0), (150.0, -104.0)).dots(9, 2.4)
    + curve((228.0, -184.0), (240.0, -100.0), (216.0, -104.0)).dots(9, 2.4)
    + curve((158.0, -106.0), (183.0, -102.0), (208.0, -106.0)).leaves(5, 20.0, 1.7, 1.4)
    + rosette((183.0, -155.0), 38.0, petals: 10)
    + curve((36.0, -140.0), (34.0, -100.0), (34.0, -66.0)).dots(7, 2.4)
    + curve((82.0, -20.0), (90.0, -19.0), (99.0, -20.0)).dots(3, 2.4)
    + curve((231.0, -20.0), (241.0, -19.0), (251.0, -20.0)).dots(3, 2.4)

const tusk_and_tail = "M40-122C24-112 8-112-6-124C0-102 22-98 44-108Z"
  + "M256-160C274-140 272-112 272-92L279-72L268-62L264-90C266-110 266-128 256-140Z"

pub view Elephant() {
  <path d={elephant}/>
  <path d={tusk_and_tail}/>
}

const tiger = "M2-112L16-122C20-134 28-141 38-143L42-158C52-157 58-150 60-141C72-138 80-132 88-130"
  + "C104-136 120-126 146-122C176-120 200-132 222-120C240-110 242-84 236-64L248-40L244 0H214Q212-10 228-13"
  + "L228-36C214-44 204-54 200-62L196-40L200 0H172Q170-10 184-13L178-40L178-66C158-60 138-56 120-58L116 0"
  + "H84Q82-11 98-13L94-50L66-14L62 0H30Q28-12 46-14L68-62C62-68 58-72 54-72L46-62L42-72L34-66L32-76"
  + "L14-78L10-86L16-92L19-85L36-92L21-98L17-92L14-99L4-100Z"
  + leaf((24.0, -120.0), -0.35, 17.0)
  + curve((50.0, -126.0), (58.0, -108.0), (48.0, -92.0)).leaves(4, 17.0, -0.4, 0.8)
  + curve((88.0, -122.0), (130.0, -116.0), (168.0, -115.0)).leaves(6, 46.0, 1.4, 1.7)
  + curve((186.0, -117.0), (210.0, -120.0), (226.0, -104.0)).leaves(4, 32.0, 1.6, 1.9)
  + curve((104.0, -48.0), (104.0, -36.0), (104.0, -24.0)).dots(3, 2.4)
  + curve((74.0, -52.0), (66.0, -38.0), (58.0, -24.0)).dots(3, 2.4)

pub view Tiger() {
  <path d={tiger}/>
  <path class="tail" d="M228-112C270-112 276-140 258-156C244-168 252-188 270-182"/>
}

const heron =
  "M-6-214L36-228C40-242 58-244 66-234L104-244L72-227L100-224L68-220C68-200 46-190 44-172"
    + "C44-160 56-160 70-160C100-158 124-120 140-78L120-88L124-70L104-86C84-84 70-88 56-96"
    + "C34-108 22-140 26-166C30-192 52-200 50-214Q46-218 38-217Z"
    + dot((49.0, -229.0), 3.0)
    + curve((52.0, -142.0), (56.0, -118.0), (66.0, -112.0)).leaves(3, 30.0, 0.2, 0.55)
    + curve((88.0, -134.0), (94.0, -118.0), (98.0, -110.0)).leaves(2, 30.0, 0.9, 0.7)
    + curve((38.0, -186.0), (26.0, -140.0), (50.0, -112.0)).dots(8, 1.8)

pub view Heron() {
  <path d={heron}/>
  <path class="legs" d="M72-92L78-48L72-2M54-2H86M88-90L108-56L66-60L58-48"/>
}

const peacock = "M0-178L14-186C18-198 36-198 40-184C43-168 36-152 42-136C48-122 66-120 86-114"
  + "C102-108 112-96 116-78C106-60 88-50 68-52C36-54 14-80 16-112C17-136 28-154 22-172Q18-175 12-174Z"
  + dot((26.0, -185.0), 2.8)
  + curve((32.0, -166.0), (22.0, -120.0), (30.0, -92.0)).dots(8, 2.0)
  + curve((50.0, -110.0), (42.0, -92.0), (50.0, -72.0)).leaves(4, 46.0, 0.3, 0.05)

const crest = fractions(3)
  .map(
    t => leaf((28.0, -193.0), t - 1.9, 20.0, plumpness: 0.1)
      + dot(toward((28.0, -193.0), t - 1.9, 23.0), 3.5)
  )
  .join("")

// A row of feathers that fan out from his rump, each with an eye near its tip.
fn train(count: Int, first: F64, last: F64, scale: F64) -> Text {
  fractions(count)
    .map(t => {
      (angle, reach) = (first + (last - first) * t, (150.0 - 34.0 * t) * scale)
      eye = toward((104.0, -82.0), angle, reach - 15.0)
      leaf((104.0, -82.0), angle, reach - 29.0, plumpness: 0.07)
        + dot(eye, 15.0)
        + rosette(eye, 11.5)
    })
    .join("")
}

pub view Peacock() {
  <path d={train(9, -1.75, 0.45, 1.0)}/>
  <path d={train(5, -1.5, 0.25, 0.7)}/>
  <path d={peacock}/>
  <path d={crest}/>
  <path class="legs" d="M62-54L66-28L60-2M44-2H72M80-54L88-28L86-2M76-2H98"/>
}

// She stoops over her stick, with a shawl over her head.
const nurse = "M9-127L15-133C15-146 26-152 36-148C42-154 52-150 50-140C48-132 46-128 48-122"
  + "C60-110 60-90 56-74C60-50 62-20 61 0H16C18-24 22-48 25-70L24-86L8-78L3-84L22-100C22-106 24-112 27-116"
  + "C20-114 15-117 15-121L16-123L13-125Z"
  + leaf((18.0, -134.0), 0.2, 9.0)
  + curve((28.0, -144.0), (40.0, -132.0), (33.0, -116.0)).dots(5, 1.5)
  + curve((32.0, -106.0), (40.0, -110.0), (47.0, -108.0)).leaves(3, 22.0, 1.7, 1.4)
  + curve((30.0, -72.0), (41.0, -68.0), (52.0, -72.0)).dots(5, 1.5)
  + rosette((41.0, -50.0), 11.0)
  + curve((28.0, -24.0), (40.0, -22.0), (52.0, -24.0)).rosettes(2, 9.0)
  + curve((22.0, -7.0), (39.0, -7.0), (56.0, -7.0)).dots(7, 1.6)

pub view Nurse() {
  <path d={nurse}/>
  <path d="M3-90H8L6 0H2Z"/>
}
