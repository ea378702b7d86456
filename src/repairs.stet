// Works out the conversions that would mend a mismatch.
import ./chains
import ./frames { Frame, Tree }
import ./operands { Operand }
import ./problems { Note }
import ./types { Step, Time, Type }

// What the surrounding code expects, for when there's more than one possible repair.
pub data Context {
  frame: Frame? = none,
  step: Step,  // This is for crossing a moving link with a value that has no step of its own.
  is_step_guessed: Bool,
}

pub fn Context.at(self, time: Time) -> Context {
  :at(step) = time else return self
  Context { ..self, step, is_step_guessed: false }
}

// Makes one repair, and collects the notes that explain it.
pub type Repair { tree: read Tree, pub readonly notes: List<Note> = [] }

pub fn Repair.new(tree: Tree) -> Repair { Repair { tree } }

fn end_frame(value: Type) -> Frame {
  value.end_frame() else panic("a number has no frame to mismatch")
}

// Returns none if no conversion is needed.
fn Repair.chain(edit self, from: Frame, to: Frame, context: Context) -> Operand? {
  chain = try chains.between(@tree, from, to, context.step)
  links = operands.of_chain(@tree, chain)
  @notes.push(:chain(chain.stops(@tree), links.code))
  if context.is_step_guessed and chain.type_of.time() is :at(step) {
    @notes.push(:assumption("step {step} is the one that's meant"))
  }

  links
}

fn Repair.convert(edit self, take value: Operand, to: Frame, context: Context) -> Operand {
  links = @chain(end_frame(value.type_of), to, context.at(value.type_of.time())) else return value
  value.combine(:then, links)
}

// Repairs `left then right`.
pub fn Repair.pipeline(
  edit self,
  take left: Operand,
  take right: Operand,
  context: Context,
) -> Operand {
  :transform(next) = right.type_of else panic("only a transform can follow `then`")
  from = end_frame(left.type_of)
  timed = context.at(next.time)
  if from == next.destination {
    if context.frame == from {
      @notes.push(:help("it's already in {@tree.name(from)}, so leave this transform out"))
      return left
    }

    @notes.push(:help("this transform leads the opposite way, so it needs inverting"))
    return left.combine(:then, right.turned_around(@tree))
  }

  // A chain that ends by undoing the transform's first link would be a detour.
  way_in = @tree.route(from, next.source).last()
  way_on = @tree.route(next.source, next.destination).first()
  if right.is_only_links and way_in?.from == way_on?.to {
    @notes.push(
      :help("this transform isn't on the way to {@tree.name(next.destination)}, so replace it")
    )
    return @convert(left, next.destination, timed)
  }

  @convert(left, next.source, timed).combine(:then, right)
}
