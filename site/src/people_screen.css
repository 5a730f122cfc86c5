form > button { align-self: end }
