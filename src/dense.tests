expect can_hold(Shape(65_535, 65_537)) and not can_hold(Shape(65_536, 65_536))
