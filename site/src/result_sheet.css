.worth { display: grid; flex: none; justify-items: end }
