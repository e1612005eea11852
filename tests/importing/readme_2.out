Di beats Ann with a chance of 0.772937
