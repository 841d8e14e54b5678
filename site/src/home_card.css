.home > .link { justify-self: start; align-self: start }
