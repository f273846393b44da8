c30j1c20a99a99a9e77j1b13e62h33f99f31j1h33j1g63j1a39e17j1c58j1a57d46a60c79j1g36f79a70b73j1f57b44j2a43e88j1g14a60g41j1c66a99a23c48j1d41a99a99a12g42j1c99c2
b51d79c87i59c2g52j1c18d24e43i77c99c27f13h33j1i27g18h18f86g13j1i82j1g3j1c73g37e4b99b99b99b78d85c87i59c43
c71j1c99c16a99a99a99a56c52j1b47d17c44a99a2j1g74j1h68j1a78j1f88b82f78j1b7j1i64a48b26i69b45a7g62f2c44j1b24a99a21c14d87b85a99a99a3c99c9g63j1c2a96c53
