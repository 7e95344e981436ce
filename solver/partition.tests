expect Partition.by([7, 3, 7, 5, 3]).sets == [[0, 2], [1, 4], [3]]
expect Partition.by([7, 3, 7, 5, 3]).halves().sets == [[0, 1, 2, 4], [3]]
expect Partition.by([1, 2, 3, 4]).halves().sets == [[0, 1], [2, 3]]
