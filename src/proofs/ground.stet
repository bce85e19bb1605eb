// Lemmas that follow a product through one step at a time.
part of ground

pub proof fn product_needs_its_area(source: Source, product: Product, area: Area) {
  require is_area_of(source, product, area)

  claim has_all_needed(source, product.steps, product.steps.size, area)
}

pub proof fn need_goes_back(source: Source, steps: [Step], done: Int, input: Area, output: Area) {
  require 0 <= done < steps.size, has_all_needed(source, steps, done + 1, output)
  require reach.is_enough(steps[done], grid_at(source, steps, done), input, output)

  claim has_all_needed(source, steps, done, input)
}
