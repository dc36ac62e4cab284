// A lemma about cutting a form into its blocks.
part of form

pub proof fn Header.same_body(self, form: [u8], first: Int, bounds: [Int]) {
  spec last = first + bounds.size - 1

  require bounds.size > 0, @could_be_bounds(bounds, first), form.size == @length
  require every i, bound in bounds { bound == @outline().bound(form, first + i) }

  claim @body(first, bounds, form[bounds[0]..bounds[bounds.size - 1]])
    == @outline().body(form, first, last)

  spec ours = @body(first, bounds, form[bounds[0]..bounds[bounds.size - 1]])
  prove every index, block in ours.blocks { block == @outline().block(form, first + index) }
}
