// Solves the small system of equations that a fit leads to.

// Returns the x for which matrix × x = targets. The matrix has to be symmetric and positive
// definite, which is why the elimination is stable without pivoting.
pub fn solve(take matrix: List<List<F64>>, take targets: List<F64>) -> List<F64> {
  require matrix.size == targets.size

  size = targets.size
  for pivot in 0..size {
    if not (matrix[pivot][pivot] > 0.0) { panic("the matrix is positive definite") }
    for row in pivot + 1..size {
      factor = matrix[row][pivot] / matrix[pivot][pivot]
      for column in pivot..size { matrix[row][column] -= factor * matrix[pivot][column] }
      targets[row] -= factor * targets[pivot]
    }
  }

  for row in reverse 0..size {
    for column in row + 1..size { targets[row] -= matrix[row][column] * targets[column] }
    targets[row] /= matrix[row][row]
  }

  targets
}

expect solve([], []).is_empty()

expect solve([[4.0, 2.0, 0.0], [2.0, 3.0, 1.0], [0.0, 1.0, 2.5]], [0.0, -1.0, 5.5])
  == [1.0, -2.0, 3.0]
