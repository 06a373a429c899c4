button { align-self: start; justify-self: start }
