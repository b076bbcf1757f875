expect next_step([3, 3, 4, 4, 4, 4, 5], 0) == 2
expect next_step([3, 3, 4, 4, 4, 4, 5], 2) == 6
expect next_step([3, 3, 4, 4, 4, 4, 5], 6) is none
