// How far the picture has got in turning from one form into another.
import ./form { Form }

// A form's lettering fades while its weight is within this much of 1, and only then do the pieces
// start to move.
const fade = 0.16

// It has a weight for each form, and they add up to 1. Since it doesn't keep where it came from,
// it can be sent somewhere else at any moment without a jump.
pub type Blend { weights: List<F64> }

pub fn Blend.new(form: Form) -> Blend {
  Blend { weights: Form.all.map(each => if each == form { 1.0 } else { 0.0 }) }
}

pub fn Blend.is_settled_on(self, form: Form) -> Bool { @weights[Int(form)] >= 1.0 }

pub fn Blend.is_moving(self) -> Bool { not Form.all.any(form => @is_settled_on(form)) }

// A whole change of form is a step of 1.
pub fn Blend.move_toward(edit self, form: Form, step: F64) {
  before = @weights[Int(form)]
  if before + step >= 1.0 {
    self = Blend(form)
    return
  }

  for edit weight in @weights { weight *= (1.0 - before - step) / (1.0 - before) }
  @weights[Int(form)] = before + step
}

// The opacity of a form's lettering and other details.
pub fn Blend.detail(self, form: Form) -> F64 {
  (1.0 - (1.0 - @weights[Int(form)]) / fade).clamp(0.0, 1.0)
}

// How much say a form has in where the pieces are. The shares add up to 1.
pub fn Blend.share(self, form: Form) -> F64 { eased(@weights[Int(form)]) / @weights.sum(eased) }

fn eased(weight: F64) -> F64 {
  amount = ((weight - fade) / (1.0 - 2.0 * fade)).clamp(0.0, 1.0)
  amount * amount * (3.0 - 2.0 * amount)
}
