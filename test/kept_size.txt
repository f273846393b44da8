g40c99c67d65c54g51c85
587d20c52j1c79g35c99c99c25
715d68c65g71c99c22d74c53
276g73c99c35d79c56g80b99b99b15j1c99c99c99c64
716d38c62g44c99c27d84c89
256c99c22g44j1b99b44j1c99c99c53
446d32c67g70c97j1b99b99b97j1c99c99c99c12d38c51b43g39b99b99b50d38j1g39c99c99c53d39c48
441c23j1c14a99a99a99a99a99a67c42j1d32a99a99a17g42j1c99c1
500b37d54c87i59c42
529c63j1c99c2a99a99a99a78c46j1b42d58b89a99a99a99a33c99c9g63j1a98c54
