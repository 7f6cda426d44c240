// The gate, which holds water in the cistern to save up a flush.
import shading { mix, saturate }
import ../rules/grid { cell_at }
import ./layout

const travel_seconds: F32 = 0.5

// `lift` is 0 when it's all the way down, and 1 when it's all the way up.
pub type Gate { pub is_shut: Bool = false, pub readonly lift: F32 = 1 }

pub fn Gate.new() -> Gate { Gate {} }

pub fn Gate.step(edit self, seconds: F32) {
  @lift = saturate(@lift + (if @is_shut { -seconds } else { seconds }) / travel_seconds)
}

pub fn Gate.bottom_edge(self) -> F32 { mix(layout.gate.bottom, layout.gate.top, @lift) }

pub fn Gate.block(self, edit openness: List<F32>) {
  for row in layout.gate.top.to_int_clamped()..@bottom_edge().round().to_int_clamped() {
    for column in layout.gate.left.to_int_clamped()..layout.gate.right.to_int_clamped() {
      openness[cell_at(column, row)] = 0
    }
  }
}
