// The drawing of a pot. It's only decoration, so whoever draws it says the same in words.

pub type Glaze = clay | mint | saffron | unclaimed

// Neighboring pots get different colors.
pub fn glaze_at(position: Size) -> Glaze { [Glaze.clay, :mint, :saffron][position % 3] }

pub view Tagine(glaze: Glaze, is_steaming: Bool = false) {
  <svg class="tagine glaze-{glaze.name}" viewBox="0 0 160 130" aria-hidden="true">
    if is_steaming {
      <path class="steam" d="M34 62c-7-9 7-14 0-24M126 62c7-9-7-14 0-24M48 42c-6-8 6-12 0-20"/>
    }
    <path class="base" d="M8 102h144c-3 14-16 23-34 23H42c-18 0-31-9-34-23z"/>
    <path class="lid" d="M18 98C44 82 64 54 73 24h14c9 30 29 58 55 74z"/>
    <path class="base" d="M73 24c-8-5-8-17 7-17s15 12 7 17z"/>
    <rect class="lid" x="4" y="97" width="152" height="8" rx="4"/>
    if glaze != :unclaimed {
      <path
        class="paint"
        d="M67 46h26M57 67h46M40 88l8-10 8 10 8-10 8 10 8-10 8 10 8-10 8 10 8-10 8 10"
      />
      <path class="paint dots" d="M70 57h21M44 115h73"/>
    }
  </svg>
}
