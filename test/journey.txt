g40c99c39f83g4f56b66e29j1e56i78e11j1g24d40j1c87h14d76c12g6c6g30c6g24c64
d27c40f58j1h37j1b24d53j1i82h24a8j1h61j1g38b44e52j1a78f19c69h64i35f47d39h47g82e41j1f58h37e8c6g12j1c99c3g24c6g12c73d42c65
d52b76f58j1f35c51e51b6i48b25c34d29j1e54g67c6d54c72g18c6g24c6g30c78d66c65
g13c84i7j1i2c19j1d51h20j1b4a17j1c81j1c2j1e17j1c49h90g99g10i47a68c6j1e83b88e67a25j1d16j1e44j1a74d56c18g18c6g30c6g30c72d60c6d6c12d6c30b42g18b6g30b6g24b99b27j1c99c27d36c99c35g18c67
d36c62g43c74i84e37c49h85b74i1j1i87j1c31d67b83j1i73j1e14b23j1e76f59a68f31
d72c99c22g44j1b99b44j1c80i9d53j1c10g51j1f1a5j1h99h62j1e25a44f32j1c6g6j1c99c67
d61c67g71c96j1b99b99b98j1c99c99c93f27e88i50b24j1b1j1f52a70d82c57b48g42b6j1c46b48g24b6g12b60d30b84j1c84g18c6g12c60d42c52
