.report { display: grid; justify-items: start; white-space: normal; overflow-wrap: anywhere }
