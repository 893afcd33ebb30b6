# riverflow
Compresses modeled river currents through a rounded stream function, so that the decoded flow never creates or loses water.
