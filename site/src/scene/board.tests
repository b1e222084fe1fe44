import ../field { CartonSize }
import ../helpers { board_of }
import ./layout { Layout }

type Basket = Int where 1 <= it <= 70
type Sizes = List<CartonSize> where it.size <= 4

test "a written total is gold while it's lit, and dark once its wave has passed" (
  heap: Basket,
  sizes: Sizes,
) {
  totals = board_of(70, heap, sizes)
  cells = Lattice(Layout(1.7).board, 70)
  for age in [0, 1, 2] {
    var sketch = Sketch()
    add_writing(edit sketch, totals, cells, F32(age))
    for total in 1..=70 {
      at = cells.position(F32(total))
      paper = sketch.shapes.first_where(shape => shape.at == at) else panic("it isn't written")
      if sizes.all(size => total % size == heap % size) {
        expect paper.color == gold
      } else if age == 2 {
        expect paper.color.r < gold.r / 10
      }
    }
  }
}
