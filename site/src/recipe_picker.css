.left-out { margin: 0; padding: .375rem .5rem; font-size: .875rem }
